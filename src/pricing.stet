// The job of `--predict`: prices a file's trips with a saved model.
import io
import ./model { Model }
import ./model_file
import ./refusal { refusal }
import ./trip_file

// Returns all the output, since none may be printed if a later row is refused.
pub fn predict(trips_path: Path, model_path: Path) -> Text {
  model = load_model(model_path)
  contents = io.read(trips_path)
  trip_file.with_chances(contents, conditions => model.chance(conditions)) catch fault {
    fail refusal(trips_path, fault.message())
  }
}

fn load_model(path: Path) -> Model {
  saved = io.read(path)
  model_file.decode(saved) catch damage { fail refusal(path, damage.message) }
}
