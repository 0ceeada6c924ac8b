// CoAP's numbers, for claims alone (RFC 7252, section 12, and RFC 7641). The code has its own in
// request.stet, so that a slip there can't change the claims too.

// Codes.
pub const empty: u8 = 0
pub const get: u8 = 1
pub const put: u8 = 3
pub const delete: u8 = 4
pub const created: u8 = 0x41
pub const deleted: u8 = 0x42
pub const changed: u8 = 0x44
pub const content: u8 = 0x45
pub const bad_request: u8 = 0x80

// Options, and a content format.
pub const observe = 6
pub const max_age = 14
pub const plain_text = 0
