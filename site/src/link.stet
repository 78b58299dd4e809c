// How a link names a net, as in ?net=great-1234.
import ./rules/weave { Level, NetNumber }

pub fn write(level: Level, number: NetNumber) -> Text { "{level.name}-{number}" }

pub fn parse(name: Str) -> (Level, NetNumber)? {
  (level, some(number)) = name.cut('-') else return none
  (try Level.from_name(level), try NetNumber.of(try number.to_int()))
}
