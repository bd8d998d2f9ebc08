// The picture for a part of checkout.
import icons { Icon }
import ../../share/areas { Area }

pub view AreaIcon(area: Area) {
  match area {
    :cart => <Icon name={icons.shopping_cart}/>
    :accounts => <Icon name={icons.circle_user}/>
    :discounts => <Icon name={icons.ticket_percent}/>
    :delivery => <Icon name={icons.truck}/>
    :payments => <Icon name={icons.credit_card}/>
    :other => <Icon name={icons.store}/>
  }
}
