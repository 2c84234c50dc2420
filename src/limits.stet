// How high and how heavy a loaded pallet the carrier will take.
import ./units { Length, Weight }

// Both include the pallet itself. Where one is none, there's no limit.
pub data Limits { height: Length? = none, weight: Weight? = none }
