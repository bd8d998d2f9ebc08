import ./disguises { Disguises, disguised }
import ./rows { Notice }

test "something is back unless a wording that reads the same is still off" (
  first: Disguises,
  second: Disguises,
) {
  back = ShownNotice {
    area: :payments,
    shoppers_cannot: disguised("pay with PayPal", first),
    advice: "",
    since: now,
    outlook: :back_on(now),
  }

  for other in ["pay with PayPal", "pay with PayPal Credit", "pay with Pay Pal"] {
    var db = sample(), off = measure(["closed"])
    off.details.notice = Notice { shoppers_cannot: disguised(other, second) }
    db.measures.put("noticed", off)
    expect db.without_falsely_back([back]).is_empty() == (other == "pay with PayPal")
  }
}
