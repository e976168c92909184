// Counts of who is hidden and who is showing, for the page's captions.
import ../rules/gaze
import ../rules/light { Contrast }

pub data Census { hidden: Size = 0, dark: Size = 0, bright: Size = 0 }

pub fn Census.of(contrasts: [Contrast]) -> Census {
  claim result.total() == contrasts.size
  claim result.dark == contrasts.count(contrast => contrast <= -gaze.faintest)
  claim result.bright == contrasts.count(contrast => contrast >= gaze.faintest)

  var census = Census {}
  for contrast in contrasts {
    if not gaze.stands_out(contrast) {
      census.hidden += 1
    } else if contrast < 0 {
      census.dark += 1
    } else {
      census.bright += 1
    }
  }

  census
}

pub fn Census.total(self) -> Int { @hidden + @dark + @bright }

expect Census.of([]) == Census {}
expect Census.of([0, 179, -179, -180, -900, 180]) == Census { hidden: 3, dark: 2, bright: 1 }
