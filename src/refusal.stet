// The errors that name what they're about. The client gets that name as "field".
import error

// The input at `path` doesn't fit the model.
pub fn invalid(path: Str, take reason: error.Sentence) -> error.Error {
  error.with_field(error.bad_request(reason, code: "invalid"), path)
}

// The change would break `user`, which is the path of something stored, such as "chains/verified".
pub fn in_use(user: Str) -> error.Error {
  error.with_field(error.conflict("relies on what this would change", code: "in_use"), user)
}

// The change would take away the link at `path`, which is held: open, with no waiver that counts.
pub fn open_branch(path: Str) -> error.Error {
  error.with_field(
    error.conflict("is an open branch with no waiver that counts", code: "open_branch"),
    path,
  )
}

// The change would take away the link at `path`, which waits for a review.
pub fn suspect_link(path: Str) -> error.Error {
  error.with_field(error.conflict("has to be reviewed first", code: "suspect_link"), path)
}
