// Learns the letter habits of a list of names, and invents more.
//
//     var generator = Generator(Model.learn(towns), Rules { banned: ["mud"] })
//     var rng = random.new(seed)
//     match generator.invent(Request { count: 20, ending: "ton" }, edit rng) {
//       :full(names) => for name in names { Console.print(name.text) }
//       :short(shortfall) => Log.line("{shortfall}")
//     }

pub module

import ./chain
import ./filters
import ./generator
import ./model
import ./request

// Nothing calls these laws, but `stet add` would leave them out if they weren't imported.
import ./unicode_laws

// Learning, blending and scoring.
pub type Model = model.Model
pub type Style = model.Style
pub type Order = chain.Order
pub type LearnError = model.LearnError

// Asking for names.
pub type Generator = generator.Generator
pub type Rules = filters.Rules
pub type Request = request.Request
pub type Length = request.Length
pub type Span = request.Span
pub type RequestError = request.RequestError

// What comes back.
pub type Batch = generator.Batch
pub type Name = generator.Name
pub type Shortfall = generator.Shortfall
pub type Filter = filters.Filter
