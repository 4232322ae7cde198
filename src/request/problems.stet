// Why a request is refused, and how that is put to the town.
part of request

pub type Problem =
  | repeated_feeder(name: Text)
  | repeated_area(name: Text)
  | feeders_look_alike(Text, Text)
  | areas_look_alike(Text, Text)
  | unknown_feeder(name: Text, user: Text)
  | unknown_area(name: Text)
  | feeder_loop(name: Text)
  | meters_exceed_load(area: Text)
  | limited_without_meters(area: Text)
  | periods_overlap(Span, Span)
  | history_too_late(area: Text, Span)
  | repeated_profile(name: Text)
  | profiles_look_alike(Text, Text)
  | unknown_profile(name: Text, area: Text)
  | wait_too_late(Span)

Problem is Shown {
  fn text(self) -> Text {
    match self {
      :repeated_feeder(name) => "two feeders are named \"{name}\""
      :repeated_area(name) => "two areas are named \"{name}\""
      :feeders_look_alike(one, other) => look_alike_text("feeders", one, other) + " in the rota"
      :areas_look_alike(one, other) => look_alike_text("areas", one, other) + " in the rota"
      :unknown_feeder(name, user) => "\"{user}\" is fed from \"{name}\", which isn't a feeder"
      :unknown_area(name) => "the history names \"{name}\", which isn't an area"
      :feeder_loop(name) => "feeder \"{name}\" is in a loop, or fed from one"
      :meters_exceed_load(area) => "the metered households of \"{area}\" draw more than its load"
      :limited_without_meters(area) => "the history has \"{area}\" limited, but it has no meters"
      :periods_overlap(first, second) => "the periods {first} and {second} overlap"
      :history_too_late(area, span) =>
        "the history of \"{area}\" has {span}, which ends after the first period starts"
      :repeated_profile(name) => "two profiles are named \"{name}\""
      :profiles_look_alike(one, other) => look_alike_text("profiles", one, other)
      :unknown_profile(name, area) => "\"{area}\" names \"{name}\", which isn't a profile"
      :wait_too_late(span) =>
        "with restore_minutes, the period {span} would end later than 9999-12-31 23:59"
    }
  }
}

fn look_alike_text(things: Str, one: Str, other: Str) -> Text {
  "the {things} \"{spelled_out(one)}\" and \"{spelled_out(other)}\" would look alike"
}
