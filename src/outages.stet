// Decides how long a connection outlives its network. A player whose network vanishes keeps their
// name, and is waited for, until the connection ends, so that has to come between two limits.
//
// The system ends a connection once a probe or some text has gone unacknowledged for its socket's
// `user_timeout`. A socket that lacks these options keeps its system's own limits. If you change
// anything here, run slow/outages.py.
import net
import sockets { Sockets }
import tasks

const longest_outage = 45s  // An outage this long doesn't end a connection.
const latest_end = 2m       // A lasting one has ended it by then.

const timeout = 54s

// ## While nothing is being sent
// The timeout counts from the last probe that was answered, and not from the start of the outage.
// So probes come often, and go on until the timeout.

const quiet_before_probes = 5s
const probe_interval = 1s
const probe_count = 50

expect quiet_before_probes + longest_outage + probe_interval < timeout
expect quiet_before_probes + probe_interval * probe_count > timeout

// ## While text is on its way
// Text is resent at intervals that double, so its last try could come as early as half the timeout.
// But Linux also sets its timer for the timeout itself, and tries again if that has since been
// raised. So it's raised just in time, and that last try comes after the outage.

const check_interval = 2s
const wait_before_raising = 48s
const raised_timeout = 60s

expect wait_before_raising + check_interval < timeout
expect longest_outage < timeout < raised_timeout

// At worst, text is sent just as the probes would have timed out, and gets its own full time.
expect timeout + probe_interval + raised_timeout < latest_end

// This runs beside a connection until it's canceled.
pub fn watch(socket: net.Conn) {
  _ = Sockets.set_option(socket, :keepalive_idle, :time(quiet_before_probes))
  _ = Sockets.set_option(socket, :keepalive_interval, :time(probe_interval))
  _ = Sockets.set_option(socket, :keepalive_probes, :number(probe_count))

  var acknowledged_at = Clock.monotonic()
  loop {
    if Net.unacked_bytes(socket) == 0 { acknowledged_at = Clock.monotonic() }
    waited = Clock.monotonic() - acknowledged_at
    limit = if waited < wait_before_raising { timeout } else { raised_timeout }
    _ = Sockets.set_option(socket, :user_timeout, :time(limit))
    if tasks.sleep(check_interval) is not :woke { return }
  }
}
