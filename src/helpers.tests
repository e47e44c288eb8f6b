// What the tests share. A scene starts on Monday, March 1, 2027, just after 09:00 UTC.
import calls { CallError, ExportCall }
import time { Date }
import server/scenarios { TestClient }

pub fn march(day: Int) -> Date { Date.of(2027, 3, day) else panic("March has no such day") }

// Sends a call that should be refused, and returns what the person is told.
pub fn refusal<T: Owned>(client: TestClient, call: ExportCall<T>) -> Text {
  _ = client.send(call) catch error { return error.message }
  "It wasn't refused."
}
