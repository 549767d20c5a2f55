// The files in samples/, for the tests that read them.
import ./table_file

const table_bytes: [u8] = embed "../samples/cusdec.table"

pub const rules = table_file.parse(table_bytes.utf8_lossy())
pub const valid: [u8] = embed "../samples/valid.edi"
pub const with_errors: [u8] = embed "../samples/errors.edi"
pub const wrapped: [u8] = embed "../samples/wrapped.edi"
