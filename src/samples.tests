// Builds small requests for the tests.
import ./request { Amount, Batch, Condition, Delivery, Model, Name, Positive, Request, School }

pub const models: Map<Text, Model> = Map.of_pairs([
  ("tower", Model { kind: :desktop, watts: 100, connectors: [:vga, :dvi] }),
  ("mini", Model { kind: :desktop, watts: 20, connectors: [:hdmi] }),
  ("laptop", Model { kind: :laptop, watts: 45 }),
  ("netbook", Model { kind: :laptop, watts: 15 }),
  ("crt", Model { kind: :monitor, watts: 70, connectors: [:vga] }),
  ("lcd", Model { kind: :monitor, watts: 30, connectors: [:dvi] }),
  ("led", Model { kind: :monitor, watts: 10, connectors: [:vga, :hdmi] }),
])

pub const donors: Map<Text, List<Condition>> = Map.of_pairs([
  ("open", List<Condition>()),
  ("northern", [Condition.regions(["North"])]),
  ("civic", [Condition.tags(["public"])]),
])

// By default its class needs two seats and a spare, which is three computers.
pub fn school(name: Str, watts: Amount = 5000, class_size: Positive = 4) -> School {
  School {
    name,
    region: "South",
    pupils: 100,
    class_size,
    working_computers: 0,
    supply: :grid,
    available_watts: watts,
  }
}

pub fn solar(name: Str, watts: Amount = 100, class_size: Positive = 4) -> School {
  School { ..school(name, watts, class_size), supply: :solar }
}

pub fn asking(extras: Amount, listed: School) -> School {
  School { ..listed, extra_spares: extras }
}

pub fn batch(count: Int, model: Str, donor: Str = "open") -> Batch {
  Batch { donor, model, serials: List.filled_by(count, i => "{donor}-{model}-{i + 1}") }
}

// Its donor and its model aren't among those listed.
pub fn delivery(name: Str, round: Positive, serials: [Name]) -> Delivery {
  Delivery { school: name, round, donor: "former", model: "retired", serials: copy serials }
}

pub fn request_for(schools: [School], inventory: [Batch]) -> Request {
  Request { models, donors, inventory: copy inventory, schools: copy schools }
}
