// A sea for the tests of trails. Its water has a light of 970 everywhere, and its squid are held
// still.
import ./energy { Account, SquidId, full_reserve, squid_count }
import ./excuse { Excuse }
import ./glare { Belly, cell_at }
import ./lamp
import ./light { Light }
import ./source { Cast, Caster }
import ./trail { Tracer, Trail, Witness }

pub const water = 970

pub data Actor { name: Text, depth: Int, aside: Int = 0, account: Account, seen: Light = water }

pub fn lit(name: Str, depth: Int, lamp: Light = water) -> Actor {
  Actor { name, depth, account: Account { lamp, reserve: full_reserve } }
}

pub fn spent(name: Str, depth: Int, aside: Int = 0) -> Actor {
  Actor { name, depth, aside, account: Account {} }
}

// An actor's place in the list is its id. `cast` has their bellies as the last tick found them.
pub data Stage { actors: List<Actor>, others: List<Cast> = [], cast: List<Belly> = [] }

pub fn Actor.contrast(self) -> light.Contrast { light.contrast(@account.lamp, water) }

pub fn Stage.run(edit self, ticks: Size) {
  for _ in 0..ticks {
    @cast = @actors.map(actor => Belly {
      cell: cell_at(100 + actor.aside, actor.depth),
      contrast: actor.contrast(),
    })

    arriving = glare.cast(@cast + @others.map(other => other.belly))
    for id, edit actor in @actors {
      actor.seen = light.with_glare(water, arriving[@cast[id].cell])
      actor.account.lamp = lamp.adjust(actor.account.lamp, actor.seen, actor.account.reserve)
    }
  }
}

// The rest of the squid are perfect matches, on the bottom.
pub fn Stage.witnesses(self) -> List<Witness> {
  List.filled_by(squid_count, id => match @actors.get(id) {
    some(actor) => Witness {
      belly: @cast[id],
      contrast: actor.contrast(),
      excuse: Excuse.of(actor.account, actor.seen, water),
    }
    none => Witness {
      belly: Belly { cell: cell_at(0, 79), contrast: 0 },
      contrast: 0,
      excuse: :slow_lamp,
    }
  })
}

pub fn Stage.trails(self) -> List<Trail> {
  var tracer = Tracer(@witnesses(), @others)
  tracer.showing()
}

pub fn Stage.id(self, name: Str) -> SquidId {
  @actors.find_where(actor => actor.name == name) else panic("no such actor")
}

pub fn Stage.name_of(self, caster: Caster) -> Text {
  match caster {
    :squid(id) => @actors[id].name
    :eaten(id, _) => "({@actors[id].name})"
    :hunter(_) => "hunter"
    :ink(_, _) => "puff"
  }
}

// A is out of energy, and B, C, D and E have settled under it.
pub fn column() -> Stage {
  var stage = Stage {
    actors: [spent("A", 10), lit("B", 12), lit("C", 14), lit("D", 16), lit("E", 30)],
  }

  stage.run(150)
  stage
}

// F has just come in under E.
pub fn longer_column() -> Stage {
  var stage = column()
  stage.actors.push(lit("F", 31, lamp: 770))
  stage.run(1)
  stage
}

// M is a perfect match between X and A, which is far too bright.
pub fn past_a_match() -> Stage {
  var stage = Stage { actors: [lit("A", 10, lamp: 2970), lit("M", 11), lit("X", 12, lamp: 1263)] }
  stage.run(1)
  stage
}
