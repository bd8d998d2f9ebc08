// Where a measure stands, given what's been decided about it and whether its problems are closed.
pub table Standing | label: Str      | tone: Literal {
  left_over        | "Left over"     | "warning"
  ready            | "Ready to undo" | "primary"
  needed           | "Still needed"  | "danger"
  permanent        | "Permanent"     | "hue-4"
  put_back         | "Put back"      | "success"
  withdrawn        | "Withdrawn"     | "muted"
}

pub fn Standing.is_on_board(self) -> Bool { self is :left_over | :ready | :needed }
