import ./car_helpers { usual_policy }

fn faults_in(bits: Int) -> Set<Fault> {
  Set.of(Fault.all.filter(fault => (bits >> Int(fault)) % 2 == 1))
}

test "of all the answers to any mix of faults, just that mix is right" {
  for planted in 0..64 {
    for named in 0..64 {
      var bay = Bay(usual_policy)
      for fault in Fault.all.reversed() {
        if faults_in(planted).has(fault) { bay.plant(fault) }
      }

      bay.hand_in(faults_in(named))
      expect bay.answer?.mark == if named == planted { :right } else { :wrong }
    }
  }
}
