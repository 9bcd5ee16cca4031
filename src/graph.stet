// The seekers, the vacancies and the links between them.

pub type Id = Int where it >= 0

// How well a seeker suits a vacancy, as a percentage.
pub type Fit = Int where 1 <= it <= 100

pub type Endpoint = seeker(Id) | vacancy(Id)

pub data Link { seeker: Id, vacancy: Id, fit: Fit }

// What a link is known by, whatever its fit.
pub data Pair { seeker: Id, vacancy: Id }

// Sets the fit of a pair's link, or removes the link if there's no fit.
pub data Amendment { pair: Pair, fit: Fit? }

// How a link differs from the round before. It was removed if it's now none, and otherwise
// refitted.
pub data Revision { was: Link, now: Link? }

pub type Scores = Map<Endpoint, Int>

pub fn Link.pair(self) -> Pair { Pair { seeker: @seeker, vacancy: @vacancy } }

pub fn Link.ends(self) -> [Endpoint; 2] { [:seeker(@seeker), :vacancy(@vacancy)] }

pub spec fn Link.touches(self, endpoint: Endpoint) -> Bool {
  endpoint == :seeker(@seeker) or endpoint == :vacancy(@vacancy)
}

// This is -1 for the link that it ends, 1 for the one that takes its place, and 0 for any other.
pub spec fn Revision.effect_on(self, link: Link) -> Int { Int(@now == link) - Int(@was == link) }

// The name that scripts and reports use, such as s12 or v3.
pub fn Endpoint.label(self) -> Text {
  match self {
    :seeker(id) => "s{id}"
    :vacancy(id) => "v{id}"
  }
}

// Endpoints are sorted in two opposite orders, and changing either would change the output. Pins
// are mailed in this one, which decides which packets are lost or delayed.
pub table seekers_first(endpoint: Endpoint) -> (Int, Id) {
  :seeker(id)  => (0, id)
  :vacancy(id) => (1, id)
}

// The report lists equal scores in this order, which isn't the one that pins are mailed in.
pub table vacancies_first(endpoint: Endpoint) -> (Int, Id) {
  :vacancy(id) => (0, id)
  :seeker(id)  => (1, id)
}
