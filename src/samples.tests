// Values that the tests of several modules share.

pub const noon = Moment.from_seconds(1_799_236_800)  // on 2027-01-06

// What a record with a one-digit number and a one-letter text takes up in a file.
pub const letter_bytes = "2027-01-06T12:00:00.000000Z 1 1 checksum a\n".size
