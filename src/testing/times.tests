// The moment at which a test that has no server begins.
pub const noon = Moment.from_seconds(1_800_000_000)
