// The seekers, the vacancies and the links between them.

pub type Id = Int where it >= 0

// How well a seeker suits a vacancy, as a percentage.
pub type Fit = Int where 1 <= it <= 100

pub type Endpoint = seeker(Id) | vacancy(Id)

pub data Link { seeker: Id, vacancy: Id, fit: Fit }

pub type Scores = Map<Endpoint, Int>

pub fn Link.ends(self) -> [Endpoint; 2] { [:seeker(@seeker), :vacancy(@vacancy)] }

pub spec fn Link.touches(self, endpoint: Endpoint) -> Bool {
  endpoint == :seeker(@seeker) or endpoint == :vacancy(@vacancy)
}

// The name that scripts and reports use, such as s12 or v3.
pub fn Endpoint.label(self) -> Text {
  match self {
    :seeker(id) => "s{id}"
    :vacancy(id) => "v{id}"
  }
}
