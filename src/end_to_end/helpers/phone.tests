// Stands in for the owner's command, `tell`, and keeps the notices that it's given.
import io
import tasks

// How the command behaves for a site.
pub type Conduct = works | broken | hangs | slow

pub data Told { site: Text, kind: Text, message: Text, at: Moment }

pub shared port Phone = FakePhone { set_conduct, ring, receive, tries, received }

pub data FakePhone {
  conducts: Map<Text, Conduct> = Map(),
  all_tries: List<Told> = [],
  all_received: List<Told> = [],
}

fn FakePhone.set_conduct(edit self, conduct: Conduct, site: Str) {
  @conducts["{site}/current"] = conduct
}

fn FakePhone.ring(edit self, told: Told) -> Conduct {
  @all_tries.push(told)
  @conducts.get(told.site) else :works
}

fn FakePhone.receive(edit self, told: Told) { @all_received.push(told) }
fn FakePhone.tries(self) -> List<Told> { @all_tries }
fn FakePhone.received(self) -> List<Told> { @all_received }

pub fn tell() -> u8 {
  at = Clock.now()
  told = Told {
    site: "{Env.get("PROBATION_SITE") else ""}",
    kind: "{Env.get("PROBATION_KIND") else ""}",
    message: io.read_stdin().utf8_lossy() catch _ { return 1 },
    at,
  }

  match Phone.ring(told) {
    :works => {}
    :broken => return 1
    :hangs => _ = tasks.sleep(1h)
    :slow => _ = tasks.sleep(20s)
  }

  Phone.receive(Told { ..told, at: Clock.now() })
  0
}

pub fn kinds(notices: [Told], site: Str = "bistro") -> List<Text> {
  notices.filter(told => told.site == "{site}/current").map(told => copy told.kind)
}

pub fn messages(notices: [Told]) -> List<Text> { notices.map(told => copy told.message) }
