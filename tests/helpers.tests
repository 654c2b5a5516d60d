import ../instead { Amount, Event }

pub fn blow(target: Str, amount: Amount) -> Event<Text, Text> {
  Event { kind: "damage", target, amount }
}
