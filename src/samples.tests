// Builds small requests for the tests.
import ./request { Amount, Batch, Condition, Delivery, Model, Name, Positive, Request, School }

pub const models: Map<Text, Model> = Map.of_pairs([
  ("tower", Model { kind: :desktop, watts: 100, connectors: [:vga, :dvi] }),
  ("mini", Model { kind: :desktop, watts: 20, connectors: [:hdmi] }),
  ("laptop", Model { kind: :laptop, watts: 45 }),
  ("netbook", Model { kind: :laptop, watts: 15 }),
  ("crt", Model { kind: :monitor, watts: 70, connectors: [:vga] }),
  ("lcd", Model { kind: :monitor, watts: 30, connectors: [:dvi] }),
  ("led", Model { kind: :monitor, watts: 10, connectors: [:vga, :hdmi] }),
])

pub const donors: Map<Text, List<Condition>> = Map.of_pairs([
  ("open", List<Condition>()),
  ("northern", [Condition.regions(["North"])]),
  ("civic", [Condition.tags(["public"])]),
])

// By default its class needs two seats and a spare, which is three computers.
pub fn school(
  name: Str,
  watts: Amount = 5000,
  class_size: Positive = 4,
  working_computers: Amount = 0,
) -> School {
  School {
    name,
    region: "South",
    pupils: 100,
    class_size,
    working_computers,
    supply: :grid,
    available_watts: watts,
  }
}

pub fn solar(name: Str, watts: Amount = 100, class_size: Positive = 4) -> School {
  School { ..school(name, watts, class_size), supply: :solar }
}

pub fn asking(extras: Amount, listed: School) -> School {
  School { ..listed, extra_spares: extras }
}

pub fn batch(count: Int, model: Str, donor: Str = "open") -> Batch {
  Batch { donor, model, serials: List.filled_by(count, i => "{donor}-{model}-{i + 1}") }
}

// Its donor and its model aren't among those listed.
pub fn delivery(name: Str, round: Positive, serials: [Name]) -> Delivery {
  Delivery { school: name, round, donor: "former", model: "retired", serials: copy serials }
}

pub fn request_for(schools: [School], inventory: [Batch]) -> Request {
  Request { models, donors, inventory: copy inventory, schools: copy schools }
}

// Its record is this one, and its second batch has these serial numbers.
pub fn request_with_serials(in_stock: [Name], record: [Delivery] = []) -> Request {
  inventory = [batch(2, "led"), Batch { donor: "open", model: "laptop", serials: copy in_stock }]
  Request { ..request_for([school("a")], inventory), round: 5, delivered: copy record }
}

// A test that shows a whole plan or next request uses these, with `gift` and `request_for_gifts`.
const real_models: Map<Text, Model> = Map.of_pairs([
  ("T440", Model { kind: :laptop, watts: 45 }),
  ("E5450", Model { kind: :laptop, watts: 65 }),
  ("Chromebook", Model { kind: :laptop, watts: 15 }),
  ("Netbook", Model { kind: :laptop, watts: 15 }),
  ("Stream", Model { kind: :laptop, watts: 15 }),
  ("X230", Model { kind: :laptop, watts: 35 }),
  ("OptiPlex", Model { kind: :desktop, watts: 90, connectors: [:vga] }),
  ("NUC", Model { kind: :desktop, watts: 20, connectors: [:hdmi] }),
  ("E190", Model { kind: :monitor, watts: 25, connectors: [:vga] }),
  ("CRT", Model { kind: :monitor, watts: 70, connectors: [:vga] }),
  ("V22", Model { kind: :monitor, watts: 10, connectors: [:hdmi] }),
])

pub fn gift(count: Int, model: Str = "T440", prefix: Str = "T", donor: Str = "Bank") -> Batch {
  Batch { donor, model, serials: List.filled_by(count, at => "{prefix}{at + 1}") }
}

// It lists just the models and donors of the gifts, and the donors have no conditions.
pub fn request_for_gifts(schools: [School], gifts: [Batch]) -> Request {
  Request {
    ..request_for(schools, gifts),
    models: real_models.filter((name, _) => gifts.any(given => given.model == name)),
    donors: Map.of(gifts, given => (given.donor, List<Condition>())),
  }
}
