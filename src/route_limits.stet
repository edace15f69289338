// What each route may use. A route is under just one of these, or none, and what that leaves out is
// the server's default: a body of 256 KiB, 250 ms of CPU at a stretch, 256 MiB of memory and 30 s.
import system
import server/http { Options }

pub const default_body = 256 << 10

// Every route that writes has this time limit, since its time includes the wait for its turn in
// writing.stet. It's the most that a request may have. With a time limit of their own, writes also
// leave shoppers their slots and their cores.
const day = 24h

// GET /search
// A search that ends just at its CPU limit can get a 500, so that's beyond the 30 s that a request
// may last. `database.read` lets other requests go on meanwhile. A search takes memory for each
// product that it looks at, so only the server's own limit on memory applies.
pub const search = Options { cpu: 60s, memory: system.no_limit }

// POST /attributes
// The body has room for 1,000 options of 200 bytes, even if JSON writes each byte as six. Each word
// of each option is indexed, and there may be 100,000 of them.
pub const create_attribute = Options { time_limit: day, cpu: 5s, max_body: 2 << 20 }

// PUT /attributes/:key
// It takes the same body, and also looks at a product for every option.
pub const redefine_attribute = Options { time_limit: day, cpu: 60s, max_body: 2 << 20 }

// DELETE /attributes/:key
// Each word of each option leaves the index.
pub const delete_attribute = Options { time_limit: day, cpu: 5s }

// GET /categories/:key
// The reply has every option that the category inherits. One of 120 MB can take half a second to
// make, and over twice its size in memory.
pub const show_category = Options { cpu: 60s, memory: 1 << 30 }

// POST /categories and PATCH /categories/:key
// They give that same reply, and a PATCH also looks at every category below the one that changes.
pub const save_category = Options { time_limit: day, cpu: 60s, memory: 1 << 30 }

// PUT and DELETE /categories/:key/attributes/:attribute
// They look at every category below the one that changes, which can take many seconds.
pub const change_attachment = Options { time_limit: day, cpu: 60s }

// POST /products and PUT /products/:sku
// There's room and time for 5,000 options of 200 bytes, even if JSON writes each byte as six.
pub const save_product = Options { time_limit: day, cpu: 2s, max_body: 8 << 20 }

// DELETE /categories/:key and DELETE /products/:sku
pub const small_write = Options { time_limit: day }
