// The name of a warehouse, a job or a file. It's one word of the protocol, and is never used as a
// path on the server.
const name_bytes = ascii_set_where(c => c is 'a'..='z' | 'A'..='Z' | '0'..='9' | '.' | '_' | '-')

// A warehouse may well use a file's name as a path, so a name has no slash, and can't be "..", a
// hidden file or an option.
pub type Name = Text
  where 1 <= it.size <= 128
    and it.bytes.all(byte => name_bytes.has(byte))
    and it[0] != '.'
    and it[0] != '-'

expect Name.of("stock_2027-01.csv") is not none
expect Name.of(each("", "..", ".env", "-rf", "a/b", "a b", "é", "a".repeat(129))) is none
