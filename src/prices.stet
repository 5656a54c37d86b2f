// What the restaurant charges.
import ./banquet { Menu }
import ./household { Diet, max_table_number }

pub type Ringgit = Decimal(2)
pub type Price = Ringgit where 0 <= it <= 1_000_000
pub type TableCount = Int where 0 <= it <= max_table_number

// A plate is charged on top of the table that it's served at.
pub data Prices {
  standard_table: Price = 1888,
  vegetarian_table: Price = 1588,
  halal_table: Price = 2088,
  vegetarian_plate: Price = 158,
  halal_plate: Price = 208,
  // The venue charges for this many tables, even if fewer are used.
  min_tables: TableCount = 0,
}

pub fn Prices.of_table(self, menu: Menu) -> Price {
  match menu {
    :standard => @standard_table
    :vegetarian => @vegetarian_table
    :halal => @halal_table
  }
}

// A halal vegetarian plate comes from the halal kitchen, and costs what its other plates do.
pub fn Prices.of_plate(self, diet: Diet) -> Price {
  if diet.is_halal { @halal_plate } else { @vegetarian_plate }
}

pub fn format(amount: Ringgit) -> Text { "RM {amount.text().trim_suffix(".00").with_commas()}" }

expect format(1888) == "RM 1,888" and format(1000.5) == "RM 1,000.50" and format(0) == "RM 0"
