// What one household brings to a move.
import ./money { Amount }

pub data Household { savings: Amount }
