// How many bytes a request's body may have.

pub const usual_limit = 256 << 10

// For a plant or a bundle. The largest plant takes 9.5 MB if its JSON is indented by four spaces.
pub const large_limit = 16 << 20
