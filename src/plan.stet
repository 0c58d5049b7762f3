// What the farmer wants done with each bin.
import ./conditions { Celsius, Limits }

pub type Mode = auto | off | manual

pub data BinPlan { mode: Mode = :auto, target: Celsius? = none, limits: Limits }
