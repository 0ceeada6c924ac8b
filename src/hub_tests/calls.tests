// The requests that generated tests draw from, with few enough values that they often overlap.
// Times are in milliseconds. The model relies on this file, so it calls none of the server.
import ../client { observe, put, put_for, red_key, sign_off, with_query }
import ../message { Message }

pub type Two = Int where 0 <= it <= 1

// An observer.
pub data Who { port: Two, token: Two }

// Some of these are a millisecond apart, to land on each side of a deadline.
pub table Span | ms: Int {
  zero         | 0
  instant      | 1
  quarter      | 250
  almost_one   | 999
  one          | 1000
  almost_two   | 1999
  two          | 2000
  three        | 3000
  five         | 5000
  twelve       | 12_000
  almost_long  | 59_999
  long         | 60_000
}

fn in_seconds(ms: Int) -> Text { "{ms / 1000}.{(ms % 1000).zero_pad(3)}" }

// What a machine may write, and the number that it stands for, in millionths.
pub table Sample | text: Str            | number: Int? {
  zero           | "0"                  | 0
  minus_zero     | "-0.0"               | 0
  tenth          | "0.1"                | 100_000
  short          | "0.299999"           | 299_999
  rounded_up     | "0.2999999999999999" | 300_000
  negative       | "-.1"                | -100_000
  minus_two      | "-2"                 | -2_000_000
  one            | "1"                  | 1_000_000
  two            | "2"                  | 2_000_000
  also_two       | "+20e-1"             | 2_000_000
  three          | "3"                  | 3_000_000
  five           | "5"                  | 5_000_000
  highest        | "9e12"               | 9_000_000_000_000_000_000
  lowest         | "-9e12"              | -9_000_000_000_000_000_000
  over_range     | "9.9E37"             | none
  same_range     | "99e36"              | none
  too_low        | "-9300000000000"     | none
  idle           | "idle"               | none
  jobs           | "2 jobs"             | none
  offline        | "offline"            | none
}

pub table StepSize | text: Str  | number: Int {
  zero             | "0"        | 0
  least            | "0.000001" | 1
  fifth            | "0.2"      | 200_000
  one              | "1"        | 1_000_000
  two              | "2"        | 2_000_000
  three            | "3"        | 3_000_000
  five             | "5"        | 5_000_000
  huge             | "9e12"     | 9_000_000_000_000_000_000
}

// Most of these are at a sample, so that values land on a limit as well as on each side of it.
pub table Limit | text: Str  | number: Int {
  lowest        | "-9e12"    | -9_000_000_000_000_000_000
  negative      | "-0.1"     | -100_000
  zero          | "0"        | 0
  short         | "0.299999" | 299_999
  rounded       | "0.3"      | 300_000
  two           | "2"        | 2_000_000
  four          | "4"        | 4_000_000
}

// What a registration asks for.
pub data Asked {
  reading: Two,
  st: StepSize,
  lt: Limit?,
  gt: Limit?,
  pmin: Span,
  pmax_over_pmin: Span,
}

pub fn Asked.pmax(self) -> Int { max(1000, @pmin.ms + @pmax_over_pmin.ms) }

pub fn Asked.is_valid(self) -> Bool {
  not (@lt is some(lt) and @gt is some(gt) and lt.number > gt.number)
}

// This is 1 for high, -1 for low and 0 for normal.
pub fn Asked.range_of(self, number: Int) -> Int {
  is_high = @gt is some(gt) and number > gt.number
  is_low = @lt is some(lt) and number < lt.number
  if is_high { 1 } else if is_low { -1 } else { 0 }
}

pub fn Asked.query(self) -> Text {
  var query = "st={@st.text}&pmin={in_seconds(@pmin.ms)}&pmax={in_seconds(@pmax())}"
  if @lt is some(lt) { query += "&lt={lt.text}" }
  if @gt is some(gt) { query += "&gt={gt.text}" }
  query
}

pub table WrongKey | text: Str {
  blank            | ""
  blue             | client.blue_key
  almost           | "red-0123456789abcde"
}

pub table Misspelling | text: Str {
  prefixed            | "c.ttl=1"
  longer              | "ttls=1"
  after_ttl           | "ttl=60&x"
  after_bad_ttl       | "ttl=0&KEY=1"
  blank               | ""
}

pub type Call =
  | write(reading: Two, value: Sample)
  | write_for(reading: Two, value: Sample, ttl: Span)
  | write_misspelled(reading: Two, value: Sample, Misspelling)
  | forge(reading: Two, value: Sample, key: WrongKey)
  | sign_off
  | forge_sign_off(WrongKey)
  | register(Who, Asked)
  | register_badly(Who)
  | deregister(Who)
  | read(Who, reading: Two)

// Returns the port that a call comes from, and its message.
pub fn Call.datagram(self, id: u16, own_key: Str = red_key) -> (Int, Message) {
  match self {
    :write(number, value) => (99, put("red/{number}", own_key, value.text, id))
    :write_for(number, value, ttl) =>
      (99, put_for(in_seconds(ttl.ms), "red/{number}", own_key, value.text, id))
    :write_misspelled(number, value, query) =>
      (99, with_query(put("red/{number}", own_key, value.text, id), query.text))
    :forge(number, value, key) => (99, put("red/{number}", key.text, value.text, id))
    :sign_off => (99, sign_off("red", own_key, id))
    :forge_sign_off(key) => (99, sign_off("red", key.text, id))
    :register(who, asked) =>
      (who.port, observe("red/{asked.reading}?{asked.query()}", "{who.token}", id))
    :register_badly(who) => (who.port, observe("red/0?st=-1", "{who.token}", id))
    :deregister(who) => (who.port, client.stop_observing("red/0", "{who.token}", id))
    :read(who, number) => (who.port, client.request(1, "red/{number}", id, "{who.token}"))
  }
}
