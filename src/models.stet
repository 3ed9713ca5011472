// What the support line knows about each model of hearing aid.

// A lower difficulty is easier. A check is known by its question, since that's what a caller hears.
pub data Check { question: Text, difficulty: Int }

// The questions to which someone answers yes. They answer no to all the others.
pub type Signs = Set<Text>

pub data Fault { name: Text, signs: Signs, remedy: Text }

// The checks that can be made on a model, and the faults that it can have.
pub data Model { name: Text, checks: List<Check>, faults: List<Fault> }
