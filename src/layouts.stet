// The gardens that can be played.
//
// Each is balanced on a knife's edge: with even purses, whoever has the feather can force a win.
// Moving one hedge is likely to spoil that, and layouts.tests checks it.
import ./garden { Garden }
import ./solver { Solution }

const patio = `
          o
         / #
        o   o
       / # # \
      o   o   o
     / \ # \ / \
    o   o   S   o
   # \ / \ / \ / \
  S   M   o   o   S
     / \ / \ / #
    S   S   M   S
  `

const orchard = `
          o
         # \
        o   o
       # \ # \
      o   o   o
     / \ # \ / \
    o   o   o   o
   / \ / \ # \ # \
  o   S   o   o   o
   \ / \ / # # \ /
    o   o   S   o
   / \ / \     / #
  S   o   S   o   M
     / \   \ / #
    M   S   M   S
  `

const maze = `
          o
         / #
        o   o
       / # / \
      o   o   o
     / \ / # # \
    o   o   o   o
   / # / # / \ / \
  o   o   o   o   o
   \ / \ / # # \ /
    o   o   o   o
   / # / # / # / #
  o   o   S   o   S
   \ / \ /   # \
    o   o   o   o
   / \ / \ # \ / #
  M   o   S   S   M
     / \     / \
    o   S   M   o
   / \   \     / \
  M   S   S   S   M
  `

pub table Layout | picture: Str | summary: Str {
  patio          | patio        | "up to 5 turns"
  orchard        | orchard      | "up to 7 turns"
  maze           | maze         | "up to 10 turns"
}

const solutions: List<Solution> =
  Layout.all.map(layout => solver.solve(Garden.from_picture(layout.picture)))

pub fn Layout.solution(self) -> read Solution { solutions[Int(self)] }

pub fn Layout.garden(self) -> read Garden { @solution().garden }
