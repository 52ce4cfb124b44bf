// The code on a refusal that means "this has changed since you saw it". The word isn't ours to
// choose, since Stet gives it whenever a `Seen` is out of date, as the record is after a
// correction. src/replies.stet gives it for a change to the candidates too, so that
// site/src/holding.stet can hold a reply for either.
pub const code = "changed_elsewhere"
