// The most that the player has taken home from each evening.
import json { Json }
import storage
import ./rules/evening { EveningNumber }

data Records { takings: Map<EveningNumber, Int> = Map() }
Records is Json

live saved = storage.slot("records", Records {})

pub fn best_for(number: EveningNumber) -> Int? { @saved.value.takings.get(number) }

pub fn keep(number: EveningNumber, takings: Int) {
  @saved.change(it => it.takings[number] = max(takings, it.takings.get(number) else 0))
}
