// How a link names a net, as in ?net=great-1234, or ?net=great-1234-trapper.
import ./rules/weave { Level, NetNumber }

const trapper_suffix = "-trapper"

pub data Link { level: Level, number: NetNumber, has_trapper: Bool }

pub fn write(level: Level, number: NetNumber, has_trapper: Bool = false) -> Text {
  "{level.name}-{number}{if has_trapper { trapper_suffix } else { "" }}"
}

pub fn parse(name: Str) -> Link? {
  (level, some(number)) = (name.strip_suffix(trapper_suffix) else name).cut('-') else return none
  Link {
    level: try Level.from_name(level),
    number: try NetNumber.of(try number.to_int()),
    has_trapper: name.ends_with(trapper_suffix),
  }
}
