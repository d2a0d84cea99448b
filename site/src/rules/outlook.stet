// Why a kind can or can't live on a patch, as the lens tells it.
import ./kinds { Kind }
import ./patch { Patch, can_grow }

pub table Outlook | words: Str {
  suited          | "likes it here"
  no_air          | "no air"
  too_sour        | "too sour"
  too_sweet       | "too sweet"
  too_salty       | "too salty"
  needs_salt      | "needs salt"
  too_wet         | "too wet"
  too_dry         | "too dry"
  no_food         | "needs mold"
}

pub fn outlook(kind: Kind, patch: Patch, has_air: Bool) -> Outlook {
  claim (result is :suited | :no_food) == can_grow(kind, patch.climate, has_air)

  climate = patch.climate
  if kind.needs_air() and not has_air { return :no_air }
  if climate.acidity > kind.acidity.high { return :too_sour }
  if climate.acidity < kind.acidity.low { return :too_sweet }
  if climate.salt > kind.salt.high { return :too_salty }
  if climate.salt < kind.salt.low { return :needs_salt }
  if climate.moisture > kind.moisture.high { return :too_wet }
  if climate.moisture < kind.moisture.low { return :too_dry }
  if kind == :mites and patch.life.grazing() <= 0 { :no_food } else { :suited }
}

test "each kind is told what's wrong with a patch" {
  dry = Patch { climate: kinds.Climate { moisture: 400, salt: 270, acidity: 200 } }
  expect Kind.all.map(kind => outlook(kind, dry, true))
    == [Outlook.too_sweet, :suited, :needs_salt, :needs_salt, :too_salty, :no_food]

  wet = Patch { climate: kinds.Climate { moisture: 900, salt: 400, acidity: 500 } }
  expect Kind.all.map(kind => outlook(kind, wet, true))
    == [Outlook.suited, :too_wet, :suited, :too_wet, :too_salty, :too_sour]
  expect Kind.all.count(kind => outlook(kind, wet, false) == :no_air) == 5
}
