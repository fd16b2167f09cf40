// The intervals that a range of depths is divided into.
import ./units { Depth }

// It includes its top and not its bottom.
pub data Interval { top: Depth, bottom: Depth } where top < bottom
