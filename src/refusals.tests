// Helpers for a request that should be refused. The reasons are spelled out again here, so that a
// slip in the server's wording is noticed.
import calls { ExportCall }
import ./access { Action }
import ./driving
import ./guessing
import ./naps
import ./parties { Party }

pub const while_napping = "You can't do that while you're napping."
pub const while_awaited = "You can't do that while the trip is waiting for you."

pub const too_soon_to_call_off =
  "You can only call this trip off once it has stood still for 24 hours."

pub const too_soon_to_wake = "The others carried on without you. You can come back after the next turn or hand-in, or within ten seconds."

pub fn too_soon_to_carry_on(wait: Str = "3 minutes") -> Text {
  "You can only carry on once the trip has stood still for {wait}."
}

// The action isn't offered to any of these seats, and asking for it anyway changes nothing.
pub fn expect_refused(party: Party, seats: [Int], action: Action, reason: Str) {
  for seat in seats {
    before = party.seen_by(seat)
    expect not before.allowed.has(action)
    expect party.refusal(seat, call_for(action, party, seat)) == reason
    expect party.seen_by(seat) == before
  }
}

fn call_for(action: Action, party: Party, seat: Int) -> ExportCall<()> {
  match action {
    :take_turn => party.turn_call(party.seen_by(seat).turns.size + 1)
    :hand_in => Server.guessing.hand_in(party.id, party.sheet_naming(seat, :hitchhiker))
    :nap => Server.naps.take_nap(party.id)
    :wake => Server.naps.wake(party.id)
    :carry_on => Server.naps.carry_on(party.id)
    :call_off => Server.driving.call_off(party.id)
    else => panic("add a call for {action.name}")
  }
}
