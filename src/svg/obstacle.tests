fn effect_of(attributes: Str) -> Text? {
  element = xml.parse("<svg><g {attributes}/></svg>").elements[1]
  first_effect(element, Declared(element))
}

test "an effect counts only where it's applied" {
  expect effect_of("clip-path='url(#a)'") == "clip-path"
  expect effect_of("style='transform:scale(2)'") == "transform"
  expect effect_of("transform='scale(2)' transform-origin='center'") == "transform-origin"
  expect effect_of("x='1' transform-origin='center' mask='url(#a)' style='mask:none'") is none
  expect effect_of("style='mix-blend-mode:normal;enable-background:new;isolation:isolate'") is none
}
