// How a script that runs the built package says what it found wrong.

pub data Wrong { what: Text }

pub Wrong is Shown {
  fn text(self) -> Text { @what }
}
