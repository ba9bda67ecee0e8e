// Makes the composition that --call and either --calling or --positions ask for.
import ./bad_input { BadInput }
import ./changes { Change, Place, Stage }
import ./compositions { Call, Composition }
import ./placing
import ./positions
import ./ring_options { Options }
import ./standard_calls

// The calls are those of --call, in order, and then the standard ones that those leave.
spec fn are_known(calls: [Call], options: Options, lead: [Change], stage: Int) -> Bool {
  standard_calls.follow_own(calls, options.calls.size, lead) and every at, given in options.calls {
    calls[at].is_defined_by(given.0, given.1, lead.size, stage)
  }
}

// The calling is the one that --positions asks for.
spec fn follows_positions(
  composition: Composition,
  text: Str,
  options: Options,
  stage: Int,
  home: Int,
) -> Bool {
  back = positions.BackPlaces.of(composition.lead)
  any calls: List<Call> {
    are_known(calls, options, composition.lead, stage)
      and positions.parse(text, calls) returns wanted
      and placing.Plan { lead: composition.lead, calls, wanted, back, home }.is_followed_by(
        composition
      )
  }
}

// Each lead has the known call that --calling names for it, or else the one that --positions puts
// there, for an observation bell that opens in the place `home`.
pub spec fn is_asked_for(
  composition: Composition,
  options: Options,
  stage: Int,
  home: Int,
) -> Bool {
  if options.positions is some(text) {
    return options.calling is none and follows_positions(composition, text, options, stage, home)
  }

  letters = options.calling else return options.calls.is_empty() and composition.is_plain_course()
  composition.follows(letters) and any calls: List<Call> {
    are_known(calls, options, composition.lead, stage) and composition.uses_only(calls)
  }
}

pub fn compose(options: Options, lead: [Change], stage: Stage, home: Place) -> Composition {
  claim if succeeds {
    result.lead == lead and is_asked_for(result, options, stage, home)
  }

  // Both readers are given all of the known calls, so neither refuses a standard one.
  claim before Composition.called(_, offered, _) { are_known(offered, options, lead, stage) }
  claim before positions.parse(_, offered) { are_known(offered, options, lead, stage) }

  // Wherever a letter that --call defines is rung, it's rung as it was defined. This restates
  // part of `is_asked_for` on purpose, as a check on it.
  claim if succeeds {
    every called in result.calling {
      every given in options.calls {
        if called is some(call) and given.0.lower_ascii().chars.remaining() == [call.name] {
          call.is_defined_by(given.0, given.1, lead.size, stage)
        }
      }
    }
  }

  claim if fails {
    Call.parse failed _
      or Composition.called failed _
      or compositions.check_names failed _
      or positions.parse failed _
      or placing.compose failed _
      or (options.calling is none and options.positions is none and options.calls.size > 0)
      or (options.calling is not none and options.positions is not none)
  }

  var own = List<Call>()
  for done, (name, definition) in options.calls {
    invariant own.size == done and every at, call in own {
      call.is_defined_by(options.calls[at].0, options.calls[at].1, lead.size, stage)
    }

    own.push(Call.parse(name, definition, lead.size, stage) catch e {
      fail BadInput { message: "--call {name}: {e}" }
    })
  }

  // --calling has the standard calls too, so that it can ring what --only calling prints.
  calls = standard_calls.known_calls(own, lead)
  match (options.calling, options.positions) {
    (some(letters), none) => Composition.called(lead, calls, letters) catch e {
      fail BadInput { message: "--calling: {e}" }
    }
    (none, some(text)) => {
      compositions.check_names(calls)
      placing.compose(
        lead,
        calls,
        positions.parse(text, calls),
        positions.BackPlaces.of(lead),
        home,
      )
    } catch e {
      fail BadInput { message: "--positions: {e}" }
    }
    (some(_), some(_)) => fail BadInput {
      message: "ring takes --calling or --positions, but not both",
    }
    (none, none) if own.is_empty() => Composition.plain_course(lead)
    (none, none) => fail BadInput {
      message: "--call needs --calling or --positions, to say which leads have the call",
    }
  }
}
