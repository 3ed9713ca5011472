// What the support line knows about each model of hearing aid.

// A lower difficulty is easier. Within a model, a check is known by its question in that model's
// words, since that's what a caller hears.
pub data Check { question: Text, difficulty: Int }

// The questions to which someone answers yes. They answer no to all the others.
pub type Signs = Set<Text>

// `sometimes` has the questions that its caller may answer either way, each with its check's name.
pub data Fault { name: Text, signs: Signs, sometimes: Map<Text, Text> = Map(), remedy: Text }

// The checks that can be made on a model, and the faults that it can have.
pub data Model { name: Text, checks: List<Check>, faults: List<Fault> }

// What the caller hears at the specialist's ending.
pub const referral = "Refer the caller to a specialist."

// How a call ends. Endings that have the same words are equal, so they're shared.
pub type Ending = remedy(Advice) | specialist
pub type Advice = Text where it != referral
