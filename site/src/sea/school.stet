// Squid keep together in schools, which roam from side to side and take turns to feed and to rest.
import shading { Vec2, clamp, random, sin }
import ../rules/energy { Account, SquidId, full_gut, full_reserve, squid_count }
import ./extent

pub const count = 25
pub const size = squid_count / count

// `home` is the x that it roams around, which keeps the whole sea lived in.
pub data School { home: F32, center: Vec2, is_hungry: Bool, quirk: F32 }

pub fn of_squid(id: SquidId) -> Size { id / size }

// The schools start at different depths and with different appetites, so they're never all in step.
pub fn School.new(number: Size) -> School {
  home = 24 + F32(number) * (extent.width - 48) / F32(count - 1)
  School {
    home,
    center: shading.vec2(home, 17 + F32(number * 7 % 12) * 4.3),
    is_hungry: number % 5 < 3,
    quirk: random(number + 70) * 100,
  }
}

// How fast the school is heading to the right.
pub fn School.cruise(self, time: F32) -> F32 {
  goal = @home + sin(time * (0.09 + @quirk * 0.0006) + @quirk) * 24
  clamp((goal - @center.x) * 0.6, -2.4, 2.4)
}

// It turns for the deep when its members are full or nearly spent, and comes back once they've
// digested.
pub fn School.take_stock(edit self, members: [Account]) {
  proved require 0 < members.size <= squid_count

  gut = members.sum(member => member.gut) * 100 / (members.size * full_gut)
  reserve = members.sum(member => member.reserve) * 100 / (members.size * full_reserve)
  @is_hungry = if @is_hungry {
    gut < 80 and (reserve > 30 or gut < 25)
  } else {
    gut < 8 or (reserve > 80 and gut < 60)
  }
}

fn is_hungry_after(was_hungry: Bool, gut: energy.Gut, reserve: energy.Reserve) -> Bool {
  var school = School { ..School(0), is_hungry: was_hungry }
  school.take_stock([Account { gut, reserve }])
  school.is_hungry
}

test "a school feeds until it's full or can't afford to stay, and rests until it has digested" {
  expect is_hungry_after(true, 4000, 6000)
  expect not is_hungry_after(true, 8000, 6000)
  expect not is_hungry_after(true, 4000, 2000)
  expect not is_hungry_after(false, 4000, 6000)
  expect is_hungry_after(false, 0, 6000)
}
