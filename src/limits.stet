// How much one request may use.
import server/http

// For the routes that handle a markdown's or a restoration's changes, since either may reach the
// whole store, and for a price check, whose list isn't paged.
pub const whole_store = http.Options { cpu: 10s, memory: 1 << 30 }
