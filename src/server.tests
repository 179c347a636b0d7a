// Lends the tests in rules/ a look at a server's private fields.
import ./testing/samples { visit }

// Whether the server has finished a takeover of the sample session.
pub fn has_won(server: Server) -> Bool { server.won.has(visit) }

pub fn has_job(server: Server) -> Bool { server.jobs.has(visit) }
