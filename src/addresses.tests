// Takes drawn runs of what staff do with participants' addresses, and checks what the people who
// have those addresses are then sent.
import calls { Edit }
import random
import server/scenarios { Checkpoint, TestClient, anonymous, checkpoint }
import ./account { mailed_code, signed_in }
import ./enrollment { Contact }
import ./helpers { erase, opened_study, skip_days }
import ./main { play }
import ./mine
import ./participants
import ./reset

// The people who read mail. None has an account at first.
const readers: List<Text> = ["ann", "bo", "cy"]

// A record's ID and name always have its `secret`, and no other record's do.
data Saved { id: Text, secret: Text, contact: Contact }

// Each of the `seats` is a study with room for one record, so no two clash over an address.
// `invited` has those whose address has been put on a record in the last week.
data Lab {
  lead: TestClient,
  since: Checkpoint,
  seats: List<(Text, Saved?)>,
  secrets: List<Text> = [],
  invited: Set<Text> = Set(),
  signed_in: Map<Text, TestClient> = Map(),
  rng: random.Rng,
}

fn Lab.new(seed: u32) -> Lab {
  lead = signed_in("admin")
  seats: List<(Text, Saved?)> = [(opened_study(lead), none), (opened_study(lead, "Faces"), none)]
  Lab { lead, since: checkpoint(), seats, rng: random.new(seed) }
}

// Enrolls someone in a study, or else corrects or erases the record that's there.
fn Lab.change_a_record(edit self) {
  (seat, reader) = (@rng.below(@seats.size), readers.get(@rng.below(readers.size + 1)))
  (study, was) = copy @seats[seat]
  if was is some(saved) and @rng.below(3) == 0 {
    erase(@lead, saved.id)
    @seats[seat].1 = none
    return
  }

  secret: Text = was?.secret else "Secret{@secrets.size}X"
  email: Text = if reader is some(name) { "{name}@example.com" } else { "" }
  contact = Contact { code: secret, name: "{secret} {@rng.below(2)}", email }
  id = if was is some(saved) {
    _ = @lead.send(Server.participants.set_contact(saved.id, Edit.of(saved.contact, contact)))
    copy saved.id
  } else {
    @secrets.push(secret)
    @lead.send(Server.participants.enroll(study, contact))
  }

  @seats[seat].1 = Saved { id, secret, contact }
  if reader is some(name) and was?.contact.email != email { @invited.add(name) }
}

// Whatever came before, anyone who has just been given a record can get in, by their newest link.
fn Lab.accept_invitation(edit self, reader: Str) {
  if not @invited.has(reader) or @signed_in.has(reader) { return }
  scenarios.wait(1m)
  anonymous().send(Server.reset.set_password(mailed_code(reader, @since), "a-password"))
  @signed_in[reader] = signed_in(reader)
}

// Sessions expire too, so everyone signs in again.
fn Lab.let_links_expire(edit self) {
  scenarios.wait(1m)
  skip_days(8)
  @invited.clear()
  @lead = signed_in("admin")
  for reader in @signed_in.keys() { @signed_in[reader] = signed_in(reader) }
}

fn Lab.check(self) {
  for reader, client in @signed_in {
    own = @seats
      .filter_map(seat => copy seat.1)
      .filter(saved => saved.contact.email == "{reader}@example.com")
    expect client.send(Server.mine.outlooks()).map(it => copy it.id).sorted()
      == own.map(it => copy it.id).sorted()

    // These are all of the queries that a participant may call.
    sent = [client.post_call(Server.account.me()), client.post_call(Server.mine.outlooks())]
    expect sent.all(reply => reply.status() == 200)
    mail = @since.outgoing_calls("MAIL {reader}@example.com")
    for secret in @secrets.filter(it => own.all(saved => saved.secret != it)) {
      expect not sent.any(reply => reply.contains(secret))
      expect not mail.any(it => it.body.contains(secret))
    }
  }
}

test "an address can reach the records that have it now, and nothing from any other" (seed: u32)
    with scenarios {
  set_time_limit(2m)
  play(() => {
    var lab = Lab(seed)
    for _ in 0..40 {
      match lab.rng.below(8) {
        0 => lab.accept_invitation(readers[lab.rng.below(readers.size)])
        1..=2 => lab.let_links_expire()
        else => lab.change_a_record()
      }

      lab.check()
    }
  })
}
