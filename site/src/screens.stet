// The page's tabs.
pub table Screen | label: Str {
  workshop       | "Workshop"
  spring         | "Spring"
  kinds          | "Part types"
}

pub var shown = Screen.workshop

pub fn show(screen: Screen) { @shown = screen }
