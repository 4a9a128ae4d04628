// Why a colleague is getting a gift. `greeting` goes before their name.
pub table Occasion | label: Str     | emoji: Str | greeting: Str {
  birthday         | "Birthday"     | "🎂"       | "Happy birthday"
  farewell         | "Farewell"     | "🎈"       | "All the best"
  baby             | "New baby"     | "🧸"       | "Congratulations"
  wedding          | "Wedding"      | "💐"       | "Congratulations"
  retirement       | "Retirement"   | "🌴"       | "Happy retirement"
  thanks           | "Thank you"    | "🌻"       | "Thank you"
  recovery         | "Get well"     | "🍵"       | "Get well soon"
  other            | "Just because" | "🎁"       | "For you"
}
