#!/bin/sh
# Checks that the compiler refuses a user's misuse of an update or a panel, and for the right reason.
set -eu

mkdir -p tmp
trap 'rm -f tmp/misuse.stet' EXIT

# Checks a user's function whose body is on standard input.
check() {
  cat > tmp/misuse.stet <<END
import displaybridge { Frame, Panel, Region }

pub fn draw(edit panel: Panel, frame: Frame, region: Region) {
  panel.show_region(frame, region)
$(cat)
}
END
  stet check tmp/misuse.stet 2>&1
}

# Takes what the body does wrong, and the code of the error that it has to get.
refused() {
  if report=$(check) || ! echo "$report" | grep -q "error: $2:"; then
    printf '%s should be refused with %s, but check said:\n%s\n' "$1" "$2" "$report"
    exit 1
  fi
}

# Proper use compiles.
check <<END
  var update = panel.begin_update()
  update.add(frame, region) catch refusal {
    update.cancel()
    fail refusal
  }

  panel.commit(take update)
END

refused "An update that's only committed on one path" not-finished <<END
  update = panel.begin_update()
  if region.width > 0 { panel.commit(take update) }
END

refused "An update that a failure abandons" not-finished <<END
  var update = panel.begin_update()
  update.add(frame, region)
  panel.commit(take update)
END

refused "An update that's committed after it was canceled" use-after-move <<END
  update = panel.begin_update()
  update.cancel()
  panel.commit(take update)
END

# Each copy would believe that the bridge held its own picture.
refused "A copy of a panel" unmet-trait <<END
  var other = copy panel
  other.sleep()
END

refused "A picture that's changed without being drawn" private-field <<END
  panel.picture = frame
END
