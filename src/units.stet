// The numbers in a cellar's files. Their ranges keep every input of the vector code below 2^53,
// where floats are exact.

pub type Sgd = Decimal(2)
pub type Amount = Sgd where it >= 0, "can't be negative"

// Alcohol by volume, as a percentage.
pub type Percent = Decimal(2)
pub const max_strength: Percent = 100
pub type Strength = Percent where 0 <= it <= max_strength
pub type KnownStrength = Percent where 0 < it <= max_strength

pub type Litres = Decimal(3)
pub const max_volume: Litres = 1_000_000
pub type Volume = Litres where 0 < it <= max_volume

// Dollars or percent, depending on the kind of charge.
pub type Factor = Decimal(4)
pub type Rate = Factor where 0 <= it <= 1_000_000_000

// An amount in any currency. Some, such as the dinar, have three decimal places.
pub type Foreign = Decimal(3)
const max_value: Foreign = 1_000_000_000_000

// What the scan reads from a column of amounts, in the stock or the record.
pub type CellValue = Foreign where 0 <= it <= max_value

// Spreadsheets write 0 for an empty cell, and a case priced on that would pay too little tax.
pub type DeclaredValue = Foreign where 0 < it <= max_value

pub type SgdPerUnit = Decimal(8)
pub type ExchangeRate = SgdPerUnit where 0 < it <= 1_000_000
pub type ExchangeRates = Map<Text, ExchangeRate>

pub type Name = Text where not it.is_empty(), "can't be blank"
