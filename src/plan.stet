// What the farmer wants done with each bin.
import ./conditions { Celsius, Limits }

pub type Mode = auto | off | manual

pub data BinPlan { mode: Mode = :auto, target: Celsius? = none, limits: Limits }

// Without a plan file, every bin goes by the options.
pub type Plan = all_alike(BinPlan) | rows(Map<Text, BinPlan>)

// Returns none if there's a file, and the bin has no row in it.
pub fn Plan.for_bin(self, id: Str) -> BinPlan? {
  match self {
    :all_alike(bin_plan) => bin_plan
    :rows(rows) => rows.get(id)
  }
}

pub fn Plan.named_bins(self) -> List<Text> {
  if self is :rows(rows) { rows.keys() } else { [] }
}
