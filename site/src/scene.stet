// The picture that goes with each subject.
import ../../share/plan { Subject }

pub view Scene(subject: Subject, ...img) {
  <img class="scene" src="/scenes/{subject.name}.svg" alt="" .../>
}
