// The things that you'd miss if you kept both eyes shut.
pub table Sight | label: Str {
  snail         | "a snail, out past its bedtime"
  biscuits      | "where the biscuits are really kept"
  rocket        | "the rocket that you thought was lost"
  squirrel      | "a squirrel on the trampoline"
  shirt         | "a white shirt turning pink"
  present       | "a present with your name on it"
  rabbit        | "a rabbit in Gran's lettuces"
  toffees       | "the secret toffees"
  glasses       | "the glasses that Gran is looking for"
  heron         | "a heron, also pretending to sleep"
  fish          | "a fish looking in at the porthole"
  moon          | "the moon in the washing-up"
  bicycle       | "a bicycle in just your size"
  pizza         | "the neighbours having pizza without you"
  tortoise      | "the tortoise, making a run for it"
  piano         | "a piano that plays itself"
  cake          | "an entire unguarded cake"
  ghost         | "a ghost, or possibly a towel"
}
