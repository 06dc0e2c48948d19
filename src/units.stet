// A coach types and reads decimals, and the model works in whole numbers of a smaller unit.

pub type Tenths = Decimal(1)
pub type Hundredths = Decimal(2)
pub type Thousandths = Decimal(3)
pub type TenThousandths = Decimal(4)

pub const millijoules_per_hundredth_kj = 10_000
