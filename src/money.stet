// Every amount, rate and premium is in dollars, and is exact to the cent.
pub type Usd = Decimal(2)
