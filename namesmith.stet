// Learns the letter habits of a list of names, and invents more.

pub module

import ./chain
import ./model

pub type Model = model.Model
pub type Style = model.Style
pub type Order = chain.Order
pub type LearnError = model.LearnError
