// risktable [OPTIONS]
//
// Reads or makes up trips, fits a claims model to some of them, and reports its error on the rest
// and the collisions that remain. It can save that model, and later use it to price new trips.
import cli
import io
import system { unquoted_line }
import ./fitting { fit_and_save }
import ./options { Options, default_top }
import ./pricing { predict }
import ./refusal { Refused }
import ./report
import ./saving

fn main() -> u8 {
  // The fit and its report get the options that were given.
  claim before fit_and_save(used) { last cli.read<Options>(_, _, _, _, _) returned used }
  claim before report.render(shown, top) {
    last fit_and_save(used) returned found
      and identical(shown, found)
      and top == (used.top else default_top)
  }

  // Nothing is printed until all the work has succeeded.
  claim before io.write_stdout(printed) {
    (last report.render returned shown and printed == shown)
      or (last predict returned priced and printed == priced)
  }

  // Only `saving.save` writes files, and only `fit_and_save` calls it, so nothing can get around
  // their claims.
  claim never uses files except [files.read, saving.save]
  claim never uses saving.save except [fit_and_save]

  options = cli.read<Options>("risktable", reject_repeats: true) catch e { return cli.report(e) }
  text = {
    if (options.predict, options.model) is (some(trips), some(model)) {
      predict(trips.path(), model.path())
    } else {
      report.render(fit_and_save(options), options.top else default_top)
    }
  } catch e {
    message = match e {
      Refused(it) => it.message
      io.Error(it) => it.unquoted()
    }

    return io.report(1, "risktable: {unquoted_line(message)}")
  }

  io.write_stdout(text) catch e {
    lost: Literal = if options.predict is none { "report" } else { "output" }
    return io.report(1, "risktable: the {lost} was lost: {e}")
  }

  0
}
