// The sets of yarn that a sweater can be knitted in. Each has a color for every yarn of a chart.
import ./chart { Yarn }

pub table Colorway | label: Str | main: Literal | first: Literal | second: Literal
    | third: Literal {
  ash    | "Ash gray"     | "#9b9a96" | "#f5f1e8" | "#5d5b59" | "#262423"
  fleece | "Fleece white" | "#ece5d5" | "#c3ab8b" | "#7d5a3e" | "#35281f"
  moorit | "Moorit brown" | "#6b4a35" | "#f2ead9" | "#c19a6b" | "#2c2019"
  lava   | "Lava black"   | "#2e2c2d" | "#f1ede4" | "#b8452f" | "#7f7d7b"
  moss   | "Moss green"   | "#5b6b44" | "#f0ead6" | "#cfa23c" | "#2a3222"
  fjord  | "Fjord blue"   | "#2f4b68" | "#f2f0ea" | "#8fb3c7" | "#1a2838"
  madder | "Madder red"   | "#973a2d" | "#f4ecdc" | "#d9a45b" | "#35221f"
}

pub fn Colorway.color_of(self, yarn: Yarn) -> Literal {
  match yarn {
    :main => @main
    :first => @first
    :second => @second
    :third => @third
  }
}
