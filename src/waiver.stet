// A reviewer's written acceptance of a branch that isn't covered, for one product variant.
import ./item { Stamp }
import ./link { LinkKey, Revisions }
import ./model { Name }

// A link has at most one active waiver in each variant.
pub data WaiverKey { link: LinkKey, variant: Name }
pub WaiverKey is Ordered

pub type Reason = Text
  where it.size <= 2_000 and not it.is_blank(), "must be 1 to 2,000 bytes, and not blank"

// A waiver as it was given. Its ending doesn't change this.
pub data Waiver { key: WaiverKey, reason: Reason, revisions: Revisions, made: Stamp }
