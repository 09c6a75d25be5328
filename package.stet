stet 56 sha384:658c0ceddce032c2ec93ad0d6c2df790ca35b82e3f3ce2910de0543e517042ed50e513aa28f6096ac7d51be6bb79e9c1

// The sites that the page may load from or send to. It checks each address against this as it runs (stet doc NEEDS, Pages).
limits site
  may connect to self

  // All sound goes through the Speaker port, where Mute can stop it.
  only site/src/speaker may use Media

  // The clothes and their gaps are painted only by the brush, whose strokes a claim can see.
  only site/src/paint/brush, site/src/paint/head, site/src/paint/hints, site/src/paint/picture, site/src/paint/props, site/src/paint/theater may use Canvas

ui site/
