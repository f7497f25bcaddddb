// A C++20 face for the library's C interface. It frees what the library returns, and throws
// Refused where a call fails. The generated housemates.h documents every field and function.
#pragma once

#include <cstdint>
#include <memory>
#include <optional>
#include <stdexcept>
#include <string>
#include <string_view>
#include <vector>

// Otherwise the C types are hidden, and GCC warns about every class that holds one.
#ifndef STET_HIDES_NOTHING
#define STET_HIDES_NOTHING
#endif
#include "housemates.h"

namespace housemates {

using Id = std::int64_t;
using Personality = housemates_Personality;

struct Needs {
  std::uint16_t hunger = 0, tiredness = 0, loneliness = 0;
  operator housemates_Needs() const { return {hunger, tiredness, loneliness}; }
};

// Text that isn't UTF-8 is refused.
struct Object {
  std::string name;
  std::uint16_t places = 1;
  std::vector<std::string> offers = {};
};

struct Step {
  std::string action;
  std::uint32_t seconds;
  Needs relief = {};
  std::uint16_t company = 0;
  std::optional<std::string> if_interrupted = {};
  std::optional<std::string> makes = {};
};

struct Mess {
  std::string name;
  Id chore;
};

struct Activity {
  std::string name;
  std::vector<Step> steps;
  bool is_chore = false;
  std::uint16_t tidying = 0;
  std::optional<Mess> leaves = {};
  std::uint16_t people = 1;
};

// A value that the library made, which is freed when this goes out of scope.
template <class T, void (*drop)(T *)>
class Owned {
 public:
  explicit Owned(T value) : value_(new T(value)) {}
  const T &operator*() const { return *value_; }
  const T *operator->() const { return value_.get(); }

  // If the value is a C list, these step through its plain C structs.
  auto begin() const { return value_->data; }
  auto end() const { return value_->data + value_->size; }

 private:
  struct Drop {
    void operator()(T *value) const {
      drop(value);
      delete value;
    }
  };
  std::unique_ptr<T, Drop> value_;
};

// The C functions are static, so these give every source file the same types.
inline void drop(housemates_EventList *value) { housemates_drop_EventList(value); }
inline void drop(housemates_ItemList *value) { housemates_drop_ItemList(value); }
inline void drop(housemates_Status *value) { housemates_drop_Status(value); }
inline void drop(housemates_Text *value) { housemates_drop_Text(value); }

inline std::string_view view(const housemates_Text &text) { return {text.data, text.size}; }

// A call that's refused changes nothing.
struct Refused : std::invalid_argument {
  housemates_Problem problem;
  explicit Refused(housemates_Problem why);
};

using Status = Owned<housemates_Status, drop>;

namespace detail {

inline std::string take(housemates_Text text) {
  return std::string(view(*Owned<housemates_Text, drop>(text)));
}

// Every result lists `ok` first, and `failed` second.
template <class Result>
Result checked(Result result) {
  if (result.kind != housemates_NothingOrProblem_ok) throw Refused(result.failed);
  return result;
}

// A capacity of 0 tells the library that the memory is only lent to it.
inline housemates_Text lend(std::string_view text) {
  auto bytes = reinterpret_cast<const std::uint8_t *>(text.data());
  checked(housemates_check_text({bytes, text.size()}));
  return {text.data(), text.size(), 0};
}

inline housemates_Mess lend(const Mess &mess) { return {lend(mess.name), mess.chore}; }

template <class COptional, class T>
COptional lend_optional(const std::optional<T> &value) {
  return value ? COptional{true, lend(*value)} : COptional{};
}

// These are defined with Item and Event, below.
struct Action;
template <class CList, class T>
class List;

}  // namespace detail

inline Refused::Refused(housemates_Problem why)
    : invalid_argument(detail::take(housemates_explain_problem(&why))), problem(why) {}

// ---- Items and events that outlive their list ----
//
// The name in a C item is freed with the list that it came in. So an Item is the C struct, with a
// share in a copy of that name, and an Event is the C struct, with an Item wherever C has an item.
// C++ can't change an inherited member's type, so Event and Action each hide the C member behind
// one of their own. That leaves an event's item in five places, which all point at one name:
//
//   event.action.pick_up, .put_down and .use_up
//       These are Items, and keep the name alive. There are three because C has three in a union.
//       The one that `event.action.kind` names is the one that counts.
//   housemates_Action's union, and housemates_Event's `action`, which are both hidden
//       These are plain, and are what C code sees. They're filled in when the Event is made, and
//       don't follow a game's changes to the Items. `Event::as_c` makes a C event that does.

class Item : public housemates_Item {
 public:
  Item() : housemates_Item{} {}
  Item(const housemates_Item &item)
      : housemates_Item(item), name_(std::make_shared<const std::string>(view(item.name))) {
    name = {name_->data(), name_->size(), 0};
  }

  // There's no move, which would leave `name` pointing at text that this no longer keeps.
  Item(const Item &) = default;
  Item &operator=(const Item &) = default;

 private:
  std::shared_ptr<const std::string> name_;
};

struct detail::Action : housemates_Action {
  Item pick_up, put_down, use_up;

  Action() : housemates_Action{} {}
  Action(const housemates_Action &action) : housemates_Action(action) {
    if (kind == housemates_Action_pick_up || kind == housemates_Action_put_down ||
        kind == housemates_Action_use_up) {
      pick_up = put_down = use_up = action.pick_up;
      housemates_Action::pick_up = pick_up;
    }
  }
};

struct Event : housemates_Event {
  detail::Action action;

  Event() : housemates_Event{} {}
  Event(const housemates_Event &event) : housemates_Event(event), action(event.action) {
    housemates_Event::action = action;
  }

 private:
  friend class Home;

  housemates_Event as_c() const {
    housemates_Event in_c = *this;
    in_c.action = action;
    if (action.kind == housemates_Action_pick_up) in_c.action.pick_up = action.pick_up;
    if (action.kind == housemates_Action_put_down) in_c.action.put_down = action.put_down;
    if (action.kind == housemates_Action_use_up) in_c.action.use_up = action.use_up;
    return in_c;
  }
};

// A list that the library made. Looping over it gives Events or Items. `->data` has the plain C
// structs, whose names go with the list.
template <class CList, class T>
class detail::List : public Owned<CList, drop> {
  using CStructs = Owned<CList, drop>;

 public:
  explicit List(CList list) : CStructs(list), kept_(CStructs::begin(), CStructs::end()) {}
  const T *begin() const { return kept_.data(); }
  const T *end() const { return kept_.data() + kept_.size(); }

 private:
  std::vector<T> kept_;
};

using Events = detail::List<housemates_EventList, Event>;
using Items = detail::List<housemates_ItemList, Item>;

// ---- The home ----

// Use a Home from one thread at a time.
class Home {
 public:
  explicit Home(std::uint16_t margin) { housemates_Home_new(margin, &home_); }
  ~Home() { housemates_drop_Home(&home_); }
  Home(const Home &) = delete;
  Home &operator=(const Home &) = delete;

  Id add_object(const Object &object, const std::vector<std::uint32_t> &travel) {
    std::vector<housemates_Text> offers;
    for (const auto &action : object.offers) offers.push_back(detail::lend(action));
    housemates_Object lent{.name = detail::lend(object.name),
                           .places = object.places,
                           .offers = {offers.data(), offers.size(), 0}};
    auto added = housemates_Home_add_object(&home_, &lent, {travel.data(), travel.size()});
    return detail::checked(added).ok;
  }

  void set_travel(Id from, Id to, std::uint32_t seconds) {
    detail::checked(housemates_Home_set_travel(&home_, from, to, seconds));
  }

  void set_places(Id object, std::uint16_t places) {
    detail::checked(housemates_Home_set_places(&home_, object, places));
  }

  Id add_activity(const Activity &activity) {
    using detail::lend, detail::lend_optional;
    std::vector<housemates_Step> steps;
    for (const auto &step : activity.steps) {
      steps.push_back({.action = lend(step.action),
                       .seconds = step.seconds,
                       .relief = step.relief,
                       .company = step.company,
                       .if_interrupted = lend_optional<housemates_TextOrNone>(step.if_interrupted),
                       .makes = lend_optional<housemates_TextOrNone>(step.makes)});
    }

    housemates_Activity lent{.name = lend(activity.name),
                             .steps = {steps.data(), steps.size(), 0},
                             .is_chore = activity.is_chore,
                             .tidying = activity.tidying,
                             .leaves = lend_optional<housemates_MessOrNone>(activity.leaves),
                             .people = activity.people};
    return detail::checked(housemates_Home_add_activity(&home_, &lent)).ok;
  }

  Id add_resident(std::string_view name, Personality personality, Needs needs, Id at) {
    housemates_Newcomer lent{
        .name = detail::lend(name), .personality = personality, .needs = needs, .at = at};
    return detail::checked(housemates_Home_add_resident(&home_, &lent)).ok;
  }

  void set_needs(Id resident, Needs needs) {
    housemates_Needs lent = needs;
    detail::checked(housemates_Home_set_needs(&home_, resident, &lent));
  }

  Id add_mess(const Mess &mess, Id at) {
    housemates_Mess lent = detail::lend(mess);
    return detail::checked(housemates_Home_add_mess(&home_, &lent, at)).ok;
  }

  Events advance(std::uint32_t seconds) { return Events(housemates_Home_advance(&home_, seconds)); }

  std::int64_t time() const { return housemates_Home_time(&home_); }
  Items items() const { return Items(housemates_Home_items(&home_)); }

  Status status(Id resident) const {
    return Status(detail::checked(housemates_Home_status(&home_, resident)).ok);
  }

  std::string explain(const Event &event) const {
    housemates_Event lent = event.as_c();
    return detail::take(detail::checked(housemates_Home_explain(&home_, &lent)).ok);
  }

 private:
  housemates_Home home_;
};

}  // namespace housemates
