// A C++20 face for the library's C interface. It frees what the library returns, and throws
// Refused where a call fails. The generated housemates.h documents every field and function.
#pragma once

#include <cstdint>
#include <memory>
#include <optional>
#include <stdexcept>
#include <string>
#include <string_view>
#include <vector>

// Otherwise the C types are hidden, and GCC warns about every class that holds one.
#ifndef STET_HIDES_NOTHING
#define STET_HIDES_NOTHING
#endif
#include "housemates.h"

namespace housemates {

using Id = std::int64_t;
using Personality = housemates_Personality;

struct Needs {
  std::uint16_t hunger = 0, tiredness = 0, loneliness = 0;
  operator housemates_Needs() const { return {hunger, tiredness, loneliness}; }
};

// Text that isn't UTF-8 is refused.
struct Object {
  std::string name;
  std::uint16_t places = 1;
  std::vector<std::string> offers = {};
};

struct Step {
  std::string action;
  std::uint32_t seconds;
  Needs relief = {};
  std::uint16_t company = 0;
  std::optional<std::string> if_interrupted = {};
  std::optional<std::string> makes = {};
};

struct Mess {
  std::string name;
  Id chore;
};

struct Activity {
  std::string name;
  std::vector<Step> steps;
  bool is_chore = false;
  std::uint16_t tidying = 0;
  std::optional<Mess> leaves = {};
  std::uint16_t people = 1;
};

// A value that the library made, which is freed when this goes out of scope.
template <class T, void (*drop)(T *)>
class Owned {
 public:
  explicit Owned(T value) : value_(new T(value)) {}
  const T &operator*() const { return *value_; }
  const T *operator->() const { return value_.get(); }

  // These are for lists.
  auto begin() const { return value_->data; }
  auto end() const { return value_->data + value_->size; }

 private:
  struct Drop {
    void operator()(T *value) const {
      drop(value);
      delete value;
    }
  };
  std::unique_ptr<T, Drop> value_;
};

// The C functions are static, so these give every source file the same types.
inline void drop(housemates_EventList *value) { housemates_drop_EventList(value); }
inline void drop(housemates_ItemList *value) { housemates_drop_ItemList(value); }
inline void drop(housemates_Status *value) { housemates_drop_Status(value); }
inline void drop(housemates_Text *value) { housemates_drop_Text(value); }

inline std::string_view view(const housemates_Text &text) { return {text.data, text.size}; }

// An Item or an Event is the C struct, but keeps its item's name alive. So a copy is valid for as
// long as the game keeps it.
class Item : public housemates_Item {
 public:
  Item() : housemates_Item{} {}
  Item(const housemates_Item &item)
      : housemates_Item(item), name_(std::make_shared<const std::string>(view(item.name))) {
    name = {name_->data(), name_->size(), 0};
  }

  // There's no move, which would leave `name` pointing at text that this no longer keeps.
  Item(const Item &) = default;
  Item &operator=(const Item &) = default;

 private:
  std::shared_ptr<const std::string> name_;
};

namespace detail {

struct Action : housemates_Action {
  // These hide the C struct's, so that an item that's copied out of an event is an Item too.
  Item pick_up, put_down, use_up;

  Action() : housemates_Action{} {}
  Action(const housemates_Action &action) : housemates_Action(action) {
    if (kind == housemates_Action_pick_up || kind == housemates_Action_put_down ||
        kind == housemates_Action_use_up) {
      // In C, the three share their memory.
      housemates_Action::pick_up = pick_up = put_down = use_up = action.pick_up;
    }
  }
};

// A list that the library made. Looping over it gives Events or Items. `->data` has the plain C
// structs, whose names go with the list.
template <class CList, class T>
class List : public Owned<CList, drop> {
 public:
  explicit List(CList list) : Owned<CList, drop>(list), kept_(list.data, list.data + list.size) {}
  const T *begin() const { return kept_.data(); }
  const T *end() const { return kept_.data() + kept_.size(); }

 private:
  std::vector<T> kept_;
};

}  // namespace detail

struct Event : housemates_Event {
  // This hides the C struct's, which points at the same name.
  detail::Action action;

  Event() : housemates_Event{} {}
  Event(const housemates_Event &event) : housemates_Event(event), action(event.action) {
    housemates_Event::action = action;
  }
};

using Events = detail::List<housemates_EventList, Event>;
using Items = detail::List<housemates_ItemList, Item>;
using Status = Owned<housemates_Status, drop>;

namespace detail {

inline std::string take(housemates_Text text) {
  return std::string(view(*Owned<housemates_Text, drop>(text)));
}

}  // namespace detail

// A call that's refused changes nothing.
struct Refused : std::invalid_argument {
  housemates_Problem problem;
  explicit Refused(housemates_Problem why)
      : invalid_argument(detail::take(housemates_explain_problem(&why))), problem(why) {}
};

namespace detail {

// Every result lists `ok` first, and `failed` second.
template <class Result>
Result checked(Result result) {
  if (result.kind != housemates_NothingOrProblem_ok) throw Refused(result.failed);
  return result;
}

// A capacity of 0 tells the library that the memory is only lent to it.
inline housemates_Text lend(std::string_view text) {
  auto bytes = reinterpret_cast<const std::uint8_t *>(text.data());
  checked(housemates_check_text({bytes, text.size()}));
  return {text.data(), text.size(), 0};
}

inline housemates_Mess lend(const Mess &mess) { return {lend(mess.name), mess.chore}; }

// The game may have changed its copy, so this goes by the members that it sees.
inline housemates_Event lend(const Event &event) {
  housemates_Event lent = event;
  lent.action = event.action;
  if (lent.action.kind == housemates_Action_pick_up) lent.action.pick_up = event.action.pick_up;
  if (lent.action.kind == housemates_Action_put_down) lent.action.put_down = event.action.put_down;
  if (lent.action.kind == housemates_Action_use_up) lent.action.use_up = event.action.use_up;
  return lent;
}

template <class COptional, class T>
COptional lend_optional(const std::optional<T> &value) {
  return value ? COptional{true, lend(*value)} : COptional{};
}

}  // namespace detail

// Use a Home from one thread at a time.
class Home {
 public:
  explicit Home(std::uint16_t margin) { housemates_Home_new(margin, &home_); }
  ~Home() { housemates_drop_Home(&home_); }
  Home(const Home &) = delete;
  Home &operator=(const Home &) = delete;

  Id add_object(const Object &object, const std::vector<std::uint32_t> &travel) {
    std::vector<housemates_Text> offers;
    for (const auto &action : object.offers) offers.push_back(detail::lend(action));
    housemates_Object lent{.name = detail::lend(object.name),
                           .places = object.places,
                           .offers = {offers.data(), offers.size(), 0}};
    auto added = housemates_Home_add_object(&home_, &lent, {travel.data(), travel.size()});
    return detail::checked(added).ok;
  }

  void set_travel(Id from, Id to, std::uint32_t seconds) {
    detail::checked(housemates_Home_set_travel(&home_, from, to, seconds));
  }

  void set_places(Id object, std::uint16_t places) {
    detail::checked(housemates_Home_set_places(&home_, object, places));
  }

  Id add_activity(const Activity &activity) {
    using detail::lend, detail::lend_optional;
    std::vector<housemates_Step> steps;
    for (const auto &step : activity.steps) {
      steps.push_back({.action = lend(step.action),
                       .seconds = step.seconds,
                       .relief = step.relief,
                       .company = step.company,
                       .if_interrupted = lend_optional<housemates_TextOrNone>(step.if_interrupted),
                       .makes = lend_optional<housemates_TextOrNone>(step.makes)});
    }

    housemates_Activity lent{.name = lend(activity.name),
                             .steps = {steps.data(), steps.size(), 0},
                             .is_chore = activity.is_chore,
                             .tidying = activity.tidying,
                             .leaves = lend_optional<housemates_MessOrNone>(activity.leaves),
                             .people = activity.people};
    return detail::checked(housemates_Home_add_activity(&home_, &lent)).ok;
  }

  Id add_resident(std::string_view name, Personality personality, Needs needs, Id at) {
    housemates_Newcomer lent{
        .name = detail::lend(name), .personality = personality, .needs = needs, .at = at};
    return detail::checked(housemates_Home_add_resident(&home_, &lent)).ok;
  }

  void set_needs(Id resident, Needs needs) {
    housemates_Needs lent = needs;
    detail::checked(housemates_Home_set_needs(&home_, resident, &lent));
  }

  Id add_mess(const Mess &mess, Id at) {
    housemates_Mess lent = detail::lend(mess);
    return detail::checked(housemates_Home_add_mess(&home_, &lent, at)).ok;
  }

  Events advance(std::uint32_t seconds) { return Events(housemates_Home_advance(&home_, seconds)); }

  std::int64_t time() const { return housemates_Home_time(&home_); }
  Items items() const { return Items(housemates_Home_items(&home_)); }

  Status status(Id resident) const {
    return Status(detail::checked(housemates_Home_status(&home_, resident)).ok);
  }

  std::string explain(const Event &event) const {
    housemates_Event lent = detail::lend(event);
    return detail::take(detail::checked(housemates_Home_explain(&home_, &lent)).ok);
  }

 private:
  housemates_Home home_;
};

}  // namespace housemates
