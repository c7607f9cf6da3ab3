// What a planner gets back. A period includes its first minute, and not its last.

// Why an approval is being sought.
pub type Round = first | renewal

// An approval that's valid from `granted` up to `expires`, or for good if that's none.
pub data Permit { approval: Text, granted: Int, expires: Int? }

// A period when the yard was full and trucks were waiting on the road.
pub data Blockage { from: Int, to: Int, longest_queue: Int }
