// The name of a round, such as "dusk-48211", which goes in the page's address.
import ./deal { Deal, Level, Seed }

pub data Code { level: Level, seed: Seed }

pub fn of(deal: Deal) -> Code { Code { level: deal.level, seed: deal.seed } }

pub fn Code.text(self) -> Text { "{@level.name}-{@seed}" }

pub fn parse(text: Str) -> Code? {
  (name, some(digits)) = text.cut('-') else return none
  Code { level: try Level.from_name(name), seed: try Seed.of(try digits.to_int()) }
}

test "a code reads back" (code: Code) { expect parse(code.text()) == code }

test "anything else isn't a code" {
  expect parse(each("", "dusk", "dusk-", "dawn-1", "dusk--1", "dusk-1000000", "dusk-1x")) is none
}
