stet 56 sha384:658c0ceddce032c2ec93ad0d6c2df790ca35b82e3f3ce2910de0543e517042ed50e513aa28f6096ac7d51be6bb79e9c1

// The sites that the page may load from or send to. It checks each address against this as it runs (stet doc NEEDS, Pages).
limits site
  may connect to self
  // A view that could start a second climb could read the other team's sheet from it.
  only site/src/views/game may use site/src/rules/climb.set_out
  only site/src/views/game may use site/src/expedition.expedition
  // These answer from the mountain or the partner's sheet, so only the radio and the save may ask.
  only site/src/expedition, site/src/rules/arrival may use site/src/rules/climb.Climb.receive
  only site/src/expedition may use site/src/rules/climb.Climb.resumed
  only site/src/expedition may use site/src/rules/climb.Climb.guide_calls
  // Before you let the screens use another, prove in rules/proofs/secrecy.stet that it gives nothing
  // of the partner's sheet away.
  only site/src/rules/ may use site/src/rules/climb.stet except site/src/rules/climb.set_out, site/src/rules/climb.Climb.resumed, site/src/rules/climb.Climb.receive, site/src/rules/climb.Climb.guide_calls, site/src/rules/climb.Climb.width, site/src/rules/climb.Climb.sheet, site/src/rules/climb.Climb.shared, site/src/rules/climb.Climb.turns, site/src/rules/climb.Climb.is_shared, site/src/rules/climb.Climb.call_for, site/src/rules/climb.Climb.send, site/src/rules/climb.Climb.hint

ui site/
