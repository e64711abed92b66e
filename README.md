# Hours on Every Lamp

An HTTP service that passes stage lights' hour meter readings down to the lamps, fans and modules that were fitted at the time.
