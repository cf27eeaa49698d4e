// A bird's name, which takes the viewer to that bird.
import ../life/names { name_of }
import ../rules/places { BirdId }
import ./attention

pub view MaleName(id: BirdId) {
  <button class="link name" on.click={attention.go_to(:male(id))}>{name_of(id)}</button>
}
